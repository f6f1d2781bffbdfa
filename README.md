# sigpatch

Applies byte patches, located by signatures, to an instrument controller's firmware image.
