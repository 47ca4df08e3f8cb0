# Live Board Tree Server

A TCP server that holds one board's running tree while clients load and unload overlays.
