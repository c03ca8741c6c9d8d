.trade-filter { width: auto; max-width: 12rem }
.trades { overflow-wrap: anywhere }
