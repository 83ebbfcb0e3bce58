
4161897723 5734 27 2 3898
