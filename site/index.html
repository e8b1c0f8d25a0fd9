<!doctype html>
<html lang="en">
<head>
  <meta charset="utf-8">
  <meta name="viewport" content="width=device-width, initial-scale=1">
  <meta name="description" content="Write branching rules for a stag’s antlers, then let the sky settle onto them and see which tine gives way.">
  <meta name="theme-color" content="#0c0f26">
  <link rel="icon" href="/icon.svg">
  <title>Antlers to Hold the Sky</title>
  %SCRIPTS%
  %STYLES%
</head>
<body></body>
</html>
