{
  "communities": [{"name": "Igloolik", "dialects": ["North Baffin", "Aivilik"]}],
  "announcements": [
    {
      "id": "blizzard-0301", "kind": "weather", "community": "Igloolik",
      "plays": 3, "expires": "2027-03-01T11:00:00Z",
      "recordings": [{"dialect": "North Baffin", "seconds": 40}, {"dialect": "Aivilik", "seconds": 45}]
    }
  ]
}
