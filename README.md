# Scanned loan packet assembly

A TCP server that assembles loan paperwork from scanner runs. SPEC.md has the brief.
