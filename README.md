# scalecheck

Finds food waste bins whose scales have drifted, stuck or double-counted, before residents are
billed by weight.
