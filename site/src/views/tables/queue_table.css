.why { display: block; max-width: 26rem; white-space: normal }
