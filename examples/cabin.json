{
  "appliances": {
    "heat_trace": "freeze_protection",
    "pump": "essential",
    "freezer": "essential",
    "washer": "optional",
    "saw": "optional"
  },
  "reserve_wh": 2000,
  "charged_wh": 9000,
  "generator": {"watts": 3000, "fuel_ml_per_hour": 1200}
}
