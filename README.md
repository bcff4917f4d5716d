# Assay queue
A TCP server that queues ore samples for a laboratory's instruments. SPEC.md says what it's for.
