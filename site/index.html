<!doctype html>
<html lang="en">
<head>
  <meta charset="utf-8">
  <meta name="viewport" content="width=device-width, initial-scale=1">
  <title>Holiday Markdown Staircase</title>
  <meta name="description" content="Drag a season's price cuts over a demand curve, and see when the stock runs out and what waiting shoppers cost.">
  <link rel="icon" href="/icon.svg">
  %SCRIPTS%
  %STYLES%
</head>
<body></body>
</html>
