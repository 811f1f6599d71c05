<!doctype html>
<html lang="en" class="dark">
<head>
  <meta charset="utf-8">
  <meta name="viewport" content="width=device-width, initial-scale=1">
  <meta name="description" content="Run cable to a Zanzibar food market's stalls, and keep the farthest lamp bright as every grill opens.">
  <link rel="icon" href="/lantern.svg">
  <title>Lights for the Night Market</title>
  %SCRIPTS%
  %STYLES%
</head>
<body></body>
</html>
