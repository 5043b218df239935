<!doctype html>
<html lang="en">
<head>
  <meta charset="utf-8">
  <meta name="viewport" content="width=device-width, initial-scale=1">
  <title>Tug the Shoelaces</title>
  <meta name="description" content="Lace a floppy shoe any way you like, then pull one strand and watch the slack work its way from eyelet to eyelet.">
  <link rel="icon" href="/icon.svg">
  %SCRIPTS%
  %STYLES%
</head>
<body></body>
</html>
