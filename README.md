# Lobby kiosk working menus

An HTTP service that builds each benefits kiosk's menu from the parts that still work, and ranks repairs by the services they would restore.
