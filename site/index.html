<!doctype html>
<html lang="en">
<head>
  <meta charset="utf-8">
  <meta name="viewport" content="width=device-width, initial-scale=1">
  <title>Before the Neon Fades</title>
  <meta name="description" content="A motel sign goes dark, and an arrow tells you which row to read. Measure how fast a glimpse drains from your mind.">
  <meta name="theme-color" content="#08061a">
  <link rel="icon" href="/icon.svg">
  %SCRIPTS%
  %STYLES%
</head>
<body></body>
</html>
