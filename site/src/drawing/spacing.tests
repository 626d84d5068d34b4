const spacing = Spacing { gap: 10, margin: 5 }

expect spacing.spread([70, 5, 15], 100) == [70, 5, 15]
expect spacing.spread([50, 20, 50], 100) == [45, 20, 55]
expect spacing.spread([50, 50, 50], 100) == [40, 50, 60]
expect spacing.spread([97, 96, 97], 100) == [85, 75, 95]
