# Teardown Lists Into Orders

An HTTP service that turns a week's transmission teardown lists into purchase orders.
