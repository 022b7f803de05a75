
2068145628 8401 25 2 3891
