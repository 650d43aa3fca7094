<!doctype html>
<html lang="en">
<head>
  <meta charset="utf-8">
  <meta name="viewport" content="width=device-width, initial-scale=1">
  <meta name="description" content="A board game in which wooden horses race off three turning rings.">
  <meta name="theme-color" content="#121c33">
  <title>Bolt from the Carousel</title>
  %SCRIPTS%
  %STYLES%
</head>
<body></body>
</html>
