{
  "minimum_difference": 20,
  "routes": [
    {"name": "Red", "locked": "#da291c", "stops": ["Northgate", "Museum", "Central", "Market", "Docks"]},
    {"name": "Blue", "locked": "#0057b8", "stops": ["Westfield", "Park", "Central", "Cathedral", "Beach"]},
    {"name": "Green", "locked": "#00843d", "stops": ["University", "Park", "Market", "Stadium"]},
    {"name": "Yellow", "locked": "#ffc72c", "stops": ["Museum", "Cathedral", "Market", "Park", "Museum"]},
    {"name": "Orange", "locked": "#ed8b00", "stops": ["Hillside", "Foundry", "Stadium", "Old Mill"]},
    {"name": "Purple", "locked": "#b0389c", "stops": ["Zoo", "Northgate", "Hospital", "Beach"]},
    {"name": "Silver", "locked": "#9aa0a6", "stops": ["Westfield", "University", "Hillside"]},
    {"name": "Airport", "stops": ["Airport", "Hospital", "Cathedral", "Central", "Park", "University"]},
    {"name": "Harbor", "stops": ["Beach", "Lighthouse", "Docks", "Market", "Stadium"]},
    {"name": "Crosstown", "stops": ["Zoo", "Museum", "Central", "Foundry"]}
  ],
  "crossings": [["Crosstown", "Green"], ["Crosstown", "Harbor"], ["Harbor", "Airport"]]
}
