# Support threads that hide secrets

An HTTP support service that masks the passwords which customers paste into their messages.
