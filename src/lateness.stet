// Changes that run late into packing.
