­CEÌ‚GŠŠê5m¾XT)S†b¾Í#vç»ôÅh°{Þ Ÿ