<!doctype html>
<html lang="en">
<head>
  <meta charset="utf-8">
  <meta name="viewport" content="width=device-width, initial-scale=1">
  <title>Too Many Ducks</title>
  <meta name="description" content="A puzzle about a charm that copies every duck at once, while any two that land together vanish.">
  <meta name="theme-color" content="#0b1428">
  <link rel="icon" href="./duck.svg">
  %SCRIPTS%
  %STYLES%
</head>
<body></body>
</html>
