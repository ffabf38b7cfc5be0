<!doctype html>
<html lang="en">
<head>
  <meta charset="utf-8">
  <meta name="viewport" content="width=device-width, initial-scale=1">
  <title>What Rests on What</title>
  <meta name="description" content="Weigh the sticks of a stork's nest, deduce the hidden pile, and take it apart without a spill.">
  <link rel="icon" href="/icon.svg">
  %SCRIPTS%
  %STYLES%
</head>
<body></body>
</html>
