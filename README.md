# forkheap

A collector that arranges a heap before workers clone it, and then collects in each worker without
copying the pages that they share.
