<!doctype html>
<html lang="en">
<head>
  <meta charset="utf-8">
  <meta name="viewport" content="width=device-width, initial-scale=1">
  <title>Cut and Fill Balance</title>
  <meta name="description" content="Finds the height at which a forest road balances its cuts and fills, and lists the hauls in truckloads.">
  %SCRIPTS%
  %STYLES%
</head>
<body></body>
</html>
