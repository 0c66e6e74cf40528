{
  "contacts": [
    {
      "name": "Ann Lee",
      "addresses": ["ann@acme.example"],
      "verified_alternates": ["ann.lee@home.example"]
    },
    { "name": "José Ortiz", "addresses": ["jose@papermill.example"] }
  ],
  "trusted_domains": ["acme.example", "papermill.example"]
}
