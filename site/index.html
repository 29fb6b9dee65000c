<!doctype html>
<html lang="en">
<head>
  <meta charset="utf-8">
  <meta name="viewport" content="width=device-width, initial-scale=1">
  <title>Riffle the Departure Board</title>
  <meta name="description" content="A mechanical departure board that you can run your hand across.">
  <meta name="theme-color" content="#15181d">
  <link rel="icon" href="icon.svg" type="image/svg+xml">
  %SCRIPTS%
  %STYLES%
</head>
<body></body>
</html>
