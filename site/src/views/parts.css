.alert { display: block; max-width: none; margin-top: 0.4rem }
