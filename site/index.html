<!doctype html>
<html lang="en">
<head>
  <meta charset="utf-8">
  <meta name="viewport" content="width=device-width, initial-scale=1">
  <title>Pallet Sheet Proofreader</title>
  <meta name="description" content="Marks up pallet build sheets for crushing, overhang and buried deliveries.">
  %SCRIPTS%
  %STYLES%
</head>
<body></body>
</html>
