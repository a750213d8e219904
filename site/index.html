<!doctype html>
<html lang="en">
<head>
  <meta charset="utf-8">
  <meta name="viewport" content="width=device-width, initial-scale=1">
  <title>Surf in a Bottle</title>
  <meta name="description" content="Rock a bottle of blue water and clear oil, and send slow breakers up a tiny beach where sandpipers dodge them.">
  <link rel="icon" href="icon.svg">
  %SCRIPTS%
  %STYLES%
</head>
<body></body>
</html>
