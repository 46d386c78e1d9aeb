# TICK crash SITE, or TICK recover SITE
20 crash 4
150 recover 4
