{
  "agency": "Sample Agency",
  "currency": "$",
  "hourly_rates": {"Producer": 100, "Design": 110, "App": 125, "Server": 135, "QA": 80, "Translator": 60},
  "every_app_needs": ["kickoff", "look", "shell", "testing"],
  "platforms": [
    {"name": "iOS", "needs": ["store"]},
    {"name": "Android", "needs": ["store"]},
    {"name": "Web", "needs": ["hosting"]}
  ],
  "languages": [
    {"name": "Spanish", "needs": ["glossary", "proofread"]},
    {"name": "French", "needs": ["glossary", "proofread"]},
    {"name": "German", "needs": ["glossary", "proofread"]},
    {"name": "Japanese", "needs": ["glossary", "proofread"]},
    {"name": "Arabic", "needs": ["glossary", "proofread", "rtl"]}
  ],
  "other_language_needs": ["glossary", "proofread"],
  "screens": [
    {"name": "Simple screens", "needs": ["design-simple", "build-simple", "translate-simple"]},
    {"name": "Standard screens", "needs": ["design-standard", "build-standard", "translate-standard"]},
    {"name": "Complex screens", "needs": ["design-complex", "build-complex", "translate-complex"]}
  ],
  "features": [
    {"name": "Email sign-in", "needs": ["sign-in"]},
    {"name": "Social sign-in", "needs": ["social"]},
    {"name": "User profiles", "needs": ["profiles"]},
    {"name": "Chat", "needs": ["chat"]},
    {"name": "Photo sharing", "needs": ["photos"]},
    {"name": "Push campaigns", "needs": ["campaigns"]},
    {"name": "Shop", "needs": ["checkout"]},
    {"name": "Subscriptions", "needs": ["plans"]},
    {"name": "Bookings", "needs": ["booking"]},
    {"name": "Store finder", "needs": ["finder"]},
    {"name": "Live tracking", "needs": ["tracking"]},
    {"name": "Search", "needs": ["search"]},
    {"name": "Offline mode", "needs": ["sync"]},
    {"name": "Analytics", "needs": ["analytics"]}
  ],
  "work": [
    {"id": "kickoff", "name": "Kick-off and planning", "role": "Producer", "hours": 24},
    {"id": "look", "name": "Visual identity", "role": "Design", "hours": 32},
    {"id": "shell", "name": "App shell", "role": "App", "hours": 20, "per": ["platform"]},
    {"id": "testing", "name": "Release testing", "role": "QA", "hours": 16, "per": ["platform"]},
    {"id": "store", "name": "Store submission", "role": "Producer", "hours": 8, "per": ["platform"]},
    {"id": "hosting", "name": "Web hosting", "role": "Server", "hours": 10},
    {"id": "localize", "name": "Localization setup", "role": "App", "hours": 14, "per": ["platform"]},
    {"id": "glossary", "name": "Glossary", "role": "Translator", "hours": 6, "per": ["language"], "needs": ["localize"]},
    {"id": "proofread", "name": "Language check", "role": "QA", "hours": 4, "per": ["platform", "language"]},
    {"id": "rtl", "name": "Right-to-left layout", "role": "App", "hours": 24, "per": ["platform"], "needs": ["localize"]},
    {"id": "design-simple", "name": "Design simple screens", "role": "Design", "hours": 2, "per_screen": "Simple screens"},
    {"id": "build-simple", "name": "Build simple screens", "role": "App", "hours": 3, "per": ["platform"], "per_screen": "Simple screens"},
    {"id": "translate-simple", "name": "Translate simple screens", "role": "Translator", "hours": 0.5, "per": ["language"], "per_screen": "Simple screens"},
    {"id": "design-standard", "name": "Design standard screens", "role": "Design", "hours": 5, "per_screen": "Standard screens"},
    {"id": "build-standard", "name": "Build standard screens", "role": "App", "hours": 8, "per": ["platform"], "per_screen": "Standard screens"},
    {"id": "translate-standard", "name": "Translate standard screens", "role": "Translator", "hours": 1, "per": ["language"], "per_screen": "Standard screens"},
    {"id": "design-complex", "name": "Design complex screens", "role": "Design", "hours": 12, "per_screen": "Complex screens"},
    {"id": "build-complex", "name": "Build complex screens", "role": "App", "hours": 20, "per": ["platform"], "per_screen": "Complex screens"},
    {"id": "translate-complex", "name": "Translate complex screens", "role": "Translator", "hours": 1.5, "per": ["language"], "per_screen": "Complex screens"},
    {"id": "server", "name": "Server and database", "role": "Server", "hours": 48},
    {"id": "accounts", "name": "User accounts", "role": "Server", "hours": 32, "needs": ["server"]},
    {"id": "sign-in", "name": "Sign-in screens", "role": "App", "hours": 14, "per": ["platform"], "needs": ["accounts"]},
    {"id": "media", "name": "Media storage", "role": "Server", "hours": 20, "needs": ["server"]},
    {"id": "push-service", "name": "Push service", "role": "Server", "hours": 16, "needs": ["server"]},
    {"id": "push", "name": "Push handling", "role": "App", "hours": 8, "per": ["platform"], "needs": ["push-service"]},
    {"id": "realtime", "name": "Live connection", "role": "Server", "hours": 36, "needs": ["server"]},
    {"id": "payments", "name": "Payment gateway", "role": "Server", "hours": 44, "needs": ["sign-in"]},
    {"id": "maps", "name": "Map component", "role": "App", "hours": 16, "per": ["platform"]},
    {"id": "admin", "name": "Admin console", "role": "Server", "hours": 40, "needs": ["accounts"]},
    {"id": "social", "name": "Social sign-in", "role": "App", "hours": 10, "per": ["platform"], "needs": ["sign-in"]},
    {"id": "profiles", "name": "Profile editor", "role": "App", "hours": 12, "per": ["platform"], "needs": ["sign-in", "media"]},
    {"id": "chat", "name": "Chat threads", "role": "App", "hours": 36, "per": ["platform"], "needs": ["sign-in", "realtime", "push"]},
    {"id": "photos", "name": "Camera and gallery", "role": "App", "hours": 22, "per": ["platform"], "needs": ["sign-in", "media"]},
    {"id": "campaigns", "name": "Campaign sender", "role": "Server", "hours": 12, "needs": ["push", "admin"]},
    {"id": "catalog", "name": "Product catalog", "role": "Server", "hours": 30, "needs": ["admin", "media"]},
    {"id": "checkout", "name": "Cart and checkout", "role": "App", "hours": 32, "per": ["platform"], "needs": ["catalog", "payments"]},
    {"id": "plans", "name": "Plans and renewals", "role": "App", "hours": 24, "per": ["platform"], "needs": ["payments"]},
    {"id": "slots", "name": "Availability engine", "role": "Server", "hours": 34, "needs": ["admin"]},
    {"id": "booking", "name": "Booking calendar", "role": "App", "hours": 26, "per": ["platform"], "needs": ["slots", "sign-in", "push"]},
    {"id": "finder", "name": "Nearby places", "role": "App", "hours": 10, "per": ["platform"], "needs": ["maps", "server"]},
    {"id": "tracking", "name": "Position tracking", "role": "App", "hours": 28, "per": ["platform"], "needs": ["maps", "realtime", "sign-in"]},
    {"id": "index", "name": "Search index", "role": "Server", "hours": 24, "needs": ["server"]},
    {"id": "search", "name": "Search and filters", "role": "App", "hours": 12, "per": ["platform"], "needs": ["index"]},
    {"id": "sync", "name": "Offline sync", "role": "App", "hours": 44, "per": ["platform"], "needs": ["server"]},
    {"id": "analytics", "name": "Usage events", "role": "App", "hours": 8, "per": ["platform"]}
  ]
}
