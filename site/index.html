<!doctype html>
<html lang="en">
<head>
  <meta charset="utf-8">
  <meta name="viewport" content="width=device-width, initial-scale=1">
  <title>Seam Walk</title>
  <meta name="description" content="Walk two sewing pattern edges together, notch by notch, in every size.">
  %SCRIPTS%
  %STYLES%
</head>
<body></body>
</html>
