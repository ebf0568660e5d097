<!doctype html>
<html lang="en">
<head>
  <meta charset="utf-8">
  <meta name="viewport" content="width=device-width, initial-scale=1">
  <title>Any Dinner Can Win</title>
  <meta name="description" content="See your friends’ dinner rankings as a whirlpool of majorities, and find an order of honest votes that crowns your favorite.">
  <link rel="icon" href="/icon.svg">
  %SCRIPTS%
  %STYLES%
</head>
<body></body>
</html>
