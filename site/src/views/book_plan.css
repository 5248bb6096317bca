p { flex: 1 1 16rem; margin: 0; }
