// How much one account may save, so that it can't fill the server.
