/* The page's other headings have no margin, and the dialog's text is drawn up into this one's. */
h2 { margin-bottom: 1rem }
