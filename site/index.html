<!doctype html>
<html lang="en">
<head>
  <meta charset="utf-8">
  <meta name="viewport" content="width=device-width, initial-scale=1">
  <title>But First, the Chickens</title>
  <meta name="description" content="A typing chase. Interrupt one word to start another, and finish them all before sunset.">
  <link rel="icon" href="/hen.svg" type="image/svg+xml">
  %SCRIPTS%
  %STYLES%
</head>
<body></body>
</html>
