# Woodlot Cutting Allowance

An HTTP service that turns sample tree counts into a yearly cutting allowance by trunk size.
