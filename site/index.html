<!doctype html>
<html lang="en">
<head>
  <meta charset="utf-8">
  <meta name="viewport" content="width=device-width, initial-scale=1">
  <title>Untangle Your Own Team</title>
  <meta name="description" content="A duel in a knot of joined hands. Uncross your team's arms, and snarl the other's.">
  <meta name="theme-color" content="#1b1129">
  <link rel="icon" href="/icon.svg">
  %SCRIPTS%
  %STYLES%
</head>
<body></body>
</html>
