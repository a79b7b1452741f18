{
  "fields": [
    {
      "corners": [
        { "lat": 65.22, "lon": 24.4 },
        { "lat": 65.16, "lon": 24.33 },
        { "lat": 65.09, "lon": 24.38 },
        { "lat": 65.02, "lon": 24.31 },
        { "lat": 64.95, "lon": 24.35 },
        { "lat": 64.88, "lon": 24.27 },
        { "lat": 64.88, "lon": 24.72 },
        { "lat": 65.22, "lon": 24.72 }
      ]
    },
    {
      "drift": { "knots": 0.3, "toward": 190 },
      "corners": [
        { "lat": 65.2, "lon": 24.05 },
        { "lat": 65.22, "lon": 24.4 },
        { "lat": 65.16, "lon": 24.33 },
        { "lat": 65.09, "lon": 24.38 },
        { "lat": 65.02, "lon": 24.31 },
        { "lat": 64.95, "lon": 24.35 },
        { "lat": 64.88, "lon": 24.27 },
        { "lat": 64.89, "lon": 24.1 },
        { "lat": 64.96, "lon": 23.98 },
        { "lat": 65.05, "lon": 24.02 },
        { "lat": 65.12, "lon": 23.96 }
      ]
    },
    {
      "drift": { "knots": 0.2, "toward": 300 },
      "corners": [
        { "lat": 65.12, "lon": 23.96 },
        { "lat": 65.05, "lon": 24.02 },
        { "lat": 64.96, "lon": 23.98 },
        { "lat": 64.93, "lon": 23.8 },
        { "lat": 64.99, "lon": 23.66 },
        { "lat": 65.1, "lon": 23.64 },
        { "lat": 65.17, "lon": 23.78 }
      ]
    }
  ],
  "shoals": [
    {
      "corners": [
        { "lat": 65.015, "lon": 24.1 },
        { "lat": 65.022, "lon": 24.17 },
        { "lat": 65.0, "lon": 24.22 },
        { "lat": 64.98, "lon": 24.18 },
        { "lat": 64.985, "lon": 24.11 }
      ]
    },
    {
      "corners": [
        { "lat": 65.135, "lon": 24.5 },
        { "lat": 65.14, "lon": 24.58 },
        { "lat": 65.11, "lon": 24.6 },
        { "lat": 65.105, "lon": 24.52 }
      ]
    }
  ],
  "channels": [
    {
      "corners": [
        { "lat": 65.04, "lon": 24.68 },
        { "lat": 65.065, "lon": 24.48 },
        { "lat": 65.06, "lon": 24.12 },
        { "lat": 65.08, "lon": 23.85 },
        { "lat": 65.04, "lon": 23.55 }
      ]
    },
    {
      "corners": [
        { "lat": 64.915, "lon": 24.66 },
        { "lat": 64.93, "lon": 24.45 },
        { "lat": 64.945, "lon": 24.15 }
      ]
    }
  ]
}
