.pace { outline: none }
.pace .sum { margin-top: 0 }
small { font-size: 0.8125rem }
