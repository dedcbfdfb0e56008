<!doctype html>
<html lang="en">
<head>
  <meta charset="utf-8">
  <meta name="viewport" content="width=device-width, initial-scale=1">
  <title>Cutting Around Knots</title>
  <meta name="description" content="Divide rough boards into the parts you need, with blemishes only where they will not show.">
  <link rel="icon" href="/knot.svg">
  %SCRIPTS%
  %STYLES%
</head>
<body></body>
</html>
