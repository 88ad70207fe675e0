<!doctype html>
<html lang="en">
<head>
  <meta charset="utf-8">
  <meta name="viewport" content="width=device-width, initial-scale=1">
  <title>The Crow's Pitcher</title>
  <meta name="description" content="A puzzle. Work odd stones through a pitcher's neck, and raise the water to a thirsty crow.">
  <link rel="icon" href="/icon.svg">
  %SCRIPTS%
  %STYLES%
</head>
<body></body>
</html>
