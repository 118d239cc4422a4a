.waits { --token-size: 1.7rem }
