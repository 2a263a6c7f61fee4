<!doctype html>
<html lang="en">
<head>
  <meta charset="utf-8">
  <meta name="viewport" content="width=device-width, initial-scale=1">
  <title>Dog Walker on Scissor Legs</title>
  <meta name="description" content="Squeeze the crisscross legs of a toy dog walker to shoot him skyward, then shift their rivets so they curl, sway and overreach.">
  %SCRIPTS%
  %STYLES%
</head>
<body></body>
</html>
