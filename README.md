# Cousins' Photograph Scans

A family photo catalog that unites different scans of one print. It's an HTTP service on Postgres.
