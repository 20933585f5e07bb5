# Forecast Words From Grids

An HTTP service that turns forecasters' hourly grids of rain, wind and temperature into wording for
each district, and decides when an edit deserves a published amendment.
