Mio looks out to sea.
Mio turns around.
A gull takes off.
