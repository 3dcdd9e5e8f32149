trait root_depth 24.1 35.0 26.7 36.0 30.1 38.1 32.6 35.6 31.8 33.3 37.5 37.2 36.6 37.3 38.0 30.8 34.4 33.2 24.6 34.1 37.9 30.9 32.3 33.1 NA 35.0 27.4 36.0 38.0 23.4 29.9 26.7 39.3 43.3 28.2 37.2 34.5 35.2 39.9 38.2 29.9 34.0 NA 37.5 30.6 26.9 29.4 33.8 40.5 35.5 36.8 40.0 36.8 39.5 42.4 42.3 33.8 34.2 39.3 40.0 32.9 41.8 34.2 34.8 33.6 31.8 41.5 38.0 33.5 32.4 36.1 27.3 37.5 32.2 29.9 38.3 32.7 42.1 35.4 37.0 40.0 32.3 42.3 32.5 39.1 31.5 34.9 29.6 40.0 28.5 33.7 35.5 39.9 37.8 42.9 34.1 35.3 33.5 41.1 NA 38.6 42.0 40.0 42.8 43.9 41.7 36.7 27.4 43.1 35.8 41.1 41.0 43.1 39.2 39.2 43.4 36.5 44.4 33.6 47.2 40.8 37.1 47.7 38.8 33.7 38.5 44.5 33.9 39.9 41.8 33.4 39.8 38.0 37.1 37.8 34.6 37.6 36.9 44.6 42.0 37.5 41.2 45.3 37.9 38.7 26.4 38.8 38.4 34.9 NA 45.9 47.6 36.7 46.6 36.7 50.3 47.7 33.1 46.0 34.4 45.2 46.1 41.5 41.8 45.4 43.5 48.0 40.0 40.2 37.7 37.6 45.3 44.1 45.7 35.9 NA 41.2 40.3 41.9 45.2 47.3 40.0 38.7 39.2 42.4 36.0 34.0 37.1 44.7 41.2 42.5 36.9 40.2 42.8 36.2 38.6 35.6 44.2 41.4 35.5
