<!doctype html>
<html lang="en">
<head>
  <meta charset="utf-8">
  <meta name="viewport" content="width=device-width, initial-scale=1">
  <meta name="description" content="Look after penguins nesting beside a water ride, where pebbles keep eggs dry and every neighbor is willing to steal them.">
  <link rel="icon" href="/icon.svg">
  <title>Penguins Below the Splashdown</title>
  %SCRIPTS%
  %STYLES%
</head>
<body></body>
</html>
