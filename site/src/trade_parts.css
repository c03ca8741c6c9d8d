.address, .given { overflow-wrap: anywhere }
.given:empty { display: none }
