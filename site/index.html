<!doctype html>
<html lang="en" class="dark">
<head>
  <meta charset="utf-8">
  <meta name="viewport" content="width=device-width, initial-scale=1">
  <meta name="description" content="Glimpse a few lit apartments, recall one window's color, and see how much of your memory is blur, borrowing and guesswork.">
  <meta name="theme-color" content="#0a0d1c">
  <link rel="icon" href="/icon.svg">
  <title>The Color of That Window</title>
  %SCRIPTS%
  %STYLES%
</head>
<body></body>
</html>
