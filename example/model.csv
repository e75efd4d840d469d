x,y,z,value
1005,2005,295,-1000
1015,2005,295,-1000
1025,2005,295,-1000
1035,2005,295,-1000
1045,2005,295,-1000
1055,2005,295,-1000
1065,2005,295,-1000
1075,2005,295,-1000
1085,2005,295,-1000
1095,2005,295,-1000
1005,2015,295,-1000
1015,2015,295,-1000
1025,2015,295,-1000
1035,2015,295,-1000
1045,2015,295,-1000
1055,2015,295,-1000
1065,2015,295,-1000
1075,2015,295,-1000
1085,2015,295,-1000
1095,2015,295,-1000
1005,2025,295,-1000
1015,2025,295,-1000
1025,2025,295,-1000
1035,2025,295,-1000
1045,2025,295,-1000
1055,2025,295,-1000
1065,2025,295,-1000
1075,2025,295,-1000
1085,2025,295,-1000
1095,2025,295,-1000
1005,2035,295,-1000
1015,2035,295,-1000
1025,2035,295,-1000
1035,2035,295,-1000
1045,2035,295,-1000
1055,2035,295,-1000
1065,2035,295,-1000
1075,2035,295,-1000
1085,2035,295,-1000
1095,2035,295,-1000
1005,2045,295,-1000
1015,2045,295,-1000
1025,2045,295,-1000
1035,2045,295,-1000
1045,2045,295,-1000
1055,2045,295,-1000
1065,2045,295,-1000
1075,2045,295,-1000
1085,2045,295,-1000
1095,2045,295,-1000
1005,2055,295,-1000
1015,2055,295,-1000
1025,2055,295,-1000
1035,2055,295,-1000
1045,2055,295,-1000
1055,2055,295,-1000
1065,2055,295,-1000
1075,2055,295,-1000
1085,2055,295,-1000
1095,2055,295,-1000
1005,2065,295,-1000
1015,2065,295,-1000
1025,2065,295,-1000
1035,2065,295,-1000
1045,2065,295,-1000
1055,2065,295,-1000
1065,2065,295,-1000
1075,2065,295,-1000
1085,2065,295,-1000
1095,2065,295,-1000
1005,2005,285,-1000
1015,2005,285,-1000
1025,2005,285,-1000
1035,2005,285,-1000
1045,2005,285,-1000
1055,2005,285,-1000
1065,2005,285,-1000
1075,2005,285,-1000
1085,2005,285,-1000
1095,2005,285,-1000
1005,2015,285,-1000
1015,2015,285,-1000
1025,2015,285,-1000
1035,2015,285,-1000
1045,2015,285,-1000
1055,2015,285,-1000
1065,2015,285,-1000
1075,2015,285,-1000
1085,2015,285,-1000
1095,2015,285,-1000
1005,2025,285,-1000
1015,2025,285,-1000
1025,2025,285,-1000
1035,2025,285,-1000
1045,2025,285,2500
1055,2025,285,-1000
1065,2025,285,-1000
1075,2025,285,-1000
1085,2025,285,-1000
1095,2025,285,-1000
1005,2035,285,-1000
1015,2035,285,-1000
1025,2035,285,-1000
1035,2035,285,-1000
1045,2035,285,-1000
1055,2035,285,-1000
1065,2035,285,-1000
1075,2035,285,-1000
1085,2035,285,-1000
1095,2035,285,-1000
1005,2045,285,-1000
1015,2045,285,-1000
1025,2045,285,-1000
1035,2045,285,-1000
1045,2045,285,-1000
1055,2045,285,-1000
1065,2045,285,-1000
1075,2045,285,-1000
1085,2045,285,-1000
1095,2045,285,-1000
1005,2055,285,-1000
1015,2055,285,-1000
1025,2055,285,-1000
1035,2055,285,-1000
1045,2055,285,-1000
1055,2055,285,-1000
1065,2055,285,-1000
1075,2055,285,-1000
1085,2055,285,-1000
1095,2055,285,-1000
1005,2065,285,-1000
1015,2065,285,-1000
1025,2065,285,-1000
1035,2065,285,-1000
1045,2065,285,-1000
1055,2065,285,-1000
1065,2065,285,-1000
1075,2065,285,-1000
1085,2065,285,-1000
1095,2065,285,-1000
1005,2005,275,-1000
1015,2005,275,-1000
1025,2005,275,-1000
1035,2005,275,-1000
1045,2005,275,-1000
1055,2005,275,-1000
1065,2005,275,-1000
1075,2005,275,-1000
1085,2005,275,-1000
1095,2005,275,-1000
1005,2015,275,-1000
1015,2015,275,-1000
1025,2015,275,-1000
1035,2015,275,-1000
1045,2015,275,-1000
1055,2015,275,-1000
1065,2015,275,-1000
1075,2015,275,-1000
1085,2015,275,-1000
1095,2015,275,-1000
1005,2025,275,-1000
1015,2025,275,-1000
1025,2025,275,-1000
1035,2025,275,-1000
1045,2025,275,-1000
1055,2025,275,-1000
1065,2025,275,-1000
1075,2025,275,-1000
1085,2025,275,-1000
1095,2025,275,-1000
1005,2035,275,-1000
1015,2035,275,-1000
1025,2035,275,-1000
1035,2035,275,12000
1045,2035,275,13000
1055,2035,275,-1000
1065,2035,275,-1000
1075,2035,275,40000
1085,2035,275,-1000
1095,2035,275,-1000
1005,2045,275,-1000
1015,2045,275,-1000
1025,2045,275,-1000
1035,2045,275,-1000
1045,2045,275,-1000
1055,2045,275,-1000
1065,2045,275,-1000
1075,2045,275,-1000
1085,2045,275,-1000
1095,2045,275,-1000
1005,2055,275,-1000
1015,2055,275,-1000
1025,2055,275,-1000
1035,2055,275,-1000
1045,2055,275,-1000
1055,2055,275,-1000
1065,2055,275,-1000
1075,2055,275,-1000
1085,2055,275,-1000
1095,2055,275,-1000
1005,2065,275,-1000
1015,2065,275,-1000
1025,2065,275,-1000
1035,2065,275,-1000
1045,2065,275,-1000
1055,2065,275,-1000
1065,2065,275,-1000
1075,2065,275,-1000
1085,2065,275,-1000
1095,2065,275,-1000
