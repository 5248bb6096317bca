.clashes { margin: 0; white-space: normal; font-weight: 400; }
