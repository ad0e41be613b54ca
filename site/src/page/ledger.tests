expect chart_line([0.0, 3.0, 6.0]) == "118,28.0 119,14.0 120,0.0"
expect chart_line([]) == ""
