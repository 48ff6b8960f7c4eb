<!doctype html>
<html lang="en" class="dark">
<head>
  <meta charset="utf-8">
  <meta name="viewport" content="width=device-width, initial-scale=1">
  <meta name="description" content="Dock a probe with each fragment of a broken comet, in an orbit where speeding up makes you fall behind.">
  <meta name="theme-color" content="#070a18">
  <link rel="icon" href="/icon.svg">
  <title>Visiting the String of Pearls</title>
  %SCRIPTS%
  %STYLES%
</head>
<body></body>
</html>
