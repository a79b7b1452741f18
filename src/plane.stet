// The flat sheet that the chart is drawn on. Its coordinates are whole numbers, so that questions
// about sides and crossings have exact answers.

// x grows eastward and y northward. earth.stet says where a point is on the globe.
pub data Point { x: Int, y: Int }
