# Unallocated Load Assigner

A full-screen picker that assigns unallocated bucket loads to stopes. So far it lists the stopes.

    stet build
    tmp/main sample/stopes.csv sample/loads.csv
