strong { overflow-wrap: anywhere }
