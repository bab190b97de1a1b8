{
  "half_life": "7d",
  "limit": "30d",
  "channels": {
    "display": { "view_limit": "1d" },
    "newsletter": { "limit": "10d" },
    "social": { "limit": "28d" }
  },
  "payment_hosts": ["secure.bank.example"]
}
