<!doctype html>
<html lang="en">
<head>
  <meta charset="utf-8">
  <meta name="viewport" content="width=device-width, initial-scale=1">
  <meta name="description" content="Work out the chain of recasting when an actor misses a tour date.">
  <link rel="icon" href="/icon.svg">
  <title>Who Covers the Part</title>
  %SCRIPTS%
  %STYLES%
</head>
<body></body>
</html>
