# Ring All My Devices

A call signaling server that rings every device a person owns. SPEC.md describes it.
