{
  "protected_pay": 200.00,
  "overtime": [
    { "after_hours": 40, "multiplier": 1.5 },
    { "after_hours": 60, "multiplier": 2 }
  ],
  "withholding": [
    { "above": 150.00, "percent": 10 },
    { "above": 800.00, "percent": 22 }
  ],
  "deductions": [
    { "name": "social", "priority": 1, "optional": false, "percent": 6.2, "yearly_ceiling": 3000.00 },
    { "name": "pension", "priority": 2, "optional": true, "percent": 5, "yearly_ceiling": 2500.00 },
    { "name": "gym", "priority": 3, "optional": true, "amount": 12.50 }
  ]
}
