{
  "Order": {"ShipsOn": "2027-03-01", "PromisedBy": "2027-03-05", "Lines": [{"SKU": "mug", "Quantity": 4}]},
  "Stock": [{"Location": "leeds", "SKU": "mug", "OnHand": 5, "Protected": 2}],
  "Receipts": [{"Location": "leeds", "SKU": "mug", "Quantity": 10, "ReadyOn": "2027-03-10"}],
  "Rates": [
    {"Location": "leeds", "Service": "ground", "Cost": 600, "TransitDays": 4},
    {"Location": "leeds", "Service": "express", "Cost": 1200, "TransitDays": 2},
    {"Location": "leeds", "Service": "air", "Cost": 3600, "TransitDays": 1}
  ],
  "SplitCost": 5000,
  "RateCeiling": 1200
}
