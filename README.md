# Equipment depreciation register

An HTTP service on Postgres that spreads the cost of equipment over months and departments.
